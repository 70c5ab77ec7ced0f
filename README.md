# detours
Grows a progression of locks and keys over a map of places, without letting a player become stranded.
