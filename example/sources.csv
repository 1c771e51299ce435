source,calendar,order,from,to,note
payroll,gregorian,ymd,,,
ledger,hijri,dmy,2010-01-01,2019-12-31,
ledger,gregorian,dmy,2020-01-01,,after the change
