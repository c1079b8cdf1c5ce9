.clashes + :global(.clashes) { margin-top: 0.5rem }
