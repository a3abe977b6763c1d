module namecase

go 1.23
