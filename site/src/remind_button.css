/* A long list scrolls by itself, so that the buttons stay in view. */
.recipients { max-height: 40dvh; overflow-y: auto; overflow-wrap: anywhere }
