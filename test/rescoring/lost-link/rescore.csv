question,accept
dont,drop
