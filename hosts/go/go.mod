module tiebreak

go 1.24
