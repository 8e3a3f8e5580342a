tag,description,serial,mac,hostname,site,status,retired_on
LT-01,Ann's laptop,PF1A01,3c:22:fb:00:00:01,lt-ann,Leeds,active,
LT-02,Bob's laptop,PF1A02,3c:22:fb:00:00:02,lt-bob,Leeds,active,
LT-03,Cat's laptop,PF1A03,3c:22:fb:00:00:03,lt-cat,Leeds,active,
LT-04,Spare laptop,PF1A04,,,Leeds,stored,
PC-01,Front desk,CZC001,,reception,York,active,
PC-02,Old server,CZC002,00:1b:21:00:00:02,files,,retired,2026-11-30
PR-01,Printer,VNB001,00:80:77:00:00:01,,Bath,active,
