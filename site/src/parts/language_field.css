/* The first option stands for what was typed, which the field shows already. */
div :global([role=option]:first-child) { display: none }
