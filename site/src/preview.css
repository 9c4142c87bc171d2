.preview { max-height: 17rem }
.lines { display: block; max-width: 5rem; overflow: hidden; text-overflow: ellipsis }
