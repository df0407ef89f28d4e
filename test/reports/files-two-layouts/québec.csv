Note;3;2;1;Version;Taker
"en retard;
fatiguée";a;a;-;a; Roy, Léa
;;;;;
;b;B;*;A;Côté, Max
