.review { min-height: 28rem }
.review h2 { font-size: 1.35rem }
.review .address { overflow-wrap: anywhere }
.decision { padding-top: 1rem; border-top: 1px solid var(--border) }
.quick-notes { --gap: 0.4rem }
.quick-notes button { border-radius: 2rem; font-weight: 400 }
