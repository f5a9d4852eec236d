.movable { display: block; width: 100%; height: 100%; min-height: 0; padding: 0; cursor: grab; }
.movable :global(.token) { box-shadow: 0 2px 3px rgb(0 0 0 / 35%); transition: translate 120ms; }
.movable:hover :global(.token) { translate: 0 -2px; }
