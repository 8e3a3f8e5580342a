time,site,serial,mac,hostname
2026-12-14 09:00,York,CZC001,00:1b:21:00:00:01,reception
2027-01-04 09:00,Leeds,PF1A01,80:6d:97:00:00:09,lt-ann.corp.example
2027-01-04 09:00,Leeds,PF1A03,3C-22-FB-00-00-03,lt-cat.corp.example
2027-01-04 09:00,York,CZC777,00:1b:21:00:00:77,reception
2027-01-05 09:00,Leeds,,80:6d:97:00:00:09,lt-bob.corp.example
2027-01-05 09:00,York,,3c:22:fb:00:00:03,
2027-01-05 09:00,York,To Be Filled By O.E.M.,00:1b:21:00:00:02,
2027-01-05 14:00,Leeds,,80:6d:97:00:00:09,
