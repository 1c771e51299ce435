person,name,source,event,date,weekday,end,duration,decision
101,Amal,,birth,14/07/1992,,,,
101,Amal,,hire,05/03/21,Monday,,,
101,Amal,,promotion,٠٢/٠٦/٤٤ هـ,الاثنين,,,
101,Amal,,annual leave,25/08/45,,04/15/24,41,
102,Badr,,birth,23/11/1988,,,,
102,Badr,,hire,06/09/2020,,,,
102,Badr,,promotion,08/15/2020,,,,
103,Dana,,hire,02/03/2022,,,,
103,Dana,,sick leave,03/04/2023,,05/04/2023,3,
104,Faris,ledger,hire,04/03/40,,,,
104,Faris,payroll,promotion,2019-03-04,,,,
104,Faris,ledger,transfer,01/02/21,,,,
