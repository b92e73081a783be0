form { max-width: none }
.cells { min-height: 8rem; max-height: 18rem; white-space: pre; font-family: var(--font-mono, monospace); text-overflow: clip }
.alert ul { max-height: 18rem; overflow-y: auto; overflow-wrap: anywhere }
