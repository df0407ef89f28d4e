question,accept
météo,drop
dont,B
