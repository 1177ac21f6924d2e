.owner { margin-inline-start: 0.4rem; white-space: normal }
