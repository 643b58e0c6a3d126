.scores { padding: 1rem 0.75rem; text-align: center }
.scores p { font-size: 0.9rem; color: #ffffffbf }
