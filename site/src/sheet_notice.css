#sheet-notice { margin-top: 0.75rem; scroll-margin-bottom: 5rem }
