.preview { max-height: 17rem }
