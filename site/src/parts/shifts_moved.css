.moved :global(:is(th, td)) { min-width: 0; padding-inline: 0.4rem; font-size: 0.9rem }
.hours { display: inline-block }
b { overflow-wrap: anywhere }
