question,accept
subjonctif,drop
météo,drop
