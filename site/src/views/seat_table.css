.seats :global(.wrap) { width: 100%; }
