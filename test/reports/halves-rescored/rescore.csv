question,accept
imparfait,CA
dont,B
subjonctif,drop
