.moved :global(table) { width: 100%; table-layout: fixed }
.moved :global(:is(th, td)) { min-width: 0; padding-inline: 0 0.4rem; font-size: 0.9rem }
.hours { display: inline-block }
b { overflow-wrap: anywhere }
