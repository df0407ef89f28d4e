question,accept
dont,B
