select { max-width: 18rem }
