#chart-window { overflow: auto hidden; overscroll-behavior-x: contain; scrollbar-width: thin; }

/* This leaves room for the letters on the first screen. */
@variant narrow { #this-round { --arcs-height: 3.5rem; padding-top: 6px; } }
