question,accept
i,drop
