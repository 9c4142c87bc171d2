.skipped { align-self: center; margin: 0; margin-inline-end: auto }
