Question;Accept;Pourquoi
DÉPANNEUR;ca;les deux se disent
