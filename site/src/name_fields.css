select { width: 100%; min-width: 0; max-width: 16rem; text-overflow: ellipsis }
.note { margin: 0.4rem 0 0 }
