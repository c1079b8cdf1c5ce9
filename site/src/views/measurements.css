.remedies { --gap: 0.4rem; margin-top: 0.5rem }
