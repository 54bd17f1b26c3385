module firmsim

go 1.24
