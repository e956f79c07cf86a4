module snapcheck

go 1.23
