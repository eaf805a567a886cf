.other-button { margin-inline-end: auto }
