.names { gap: 0.75rem 1.5rem; padding: 0; list-style: none }
.names li { margin: 0 }
