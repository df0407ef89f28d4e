question,accept
q21,drop
q22,drop
q23,drop
