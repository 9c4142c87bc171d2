select { width: 13rem; max-width: 100%; text-overflow: ellipsis }
.note { margin: 0.4rem 0 0 }
