{"book":{"register":{"parts":{"SUP-1":{"serial":"SUP-1","kind":"support","batch":"","place":"stock","slots":["M-001",null,null,null,null,null],"tests":[],"void_count":0},"A1":{"serial":"A1","kind":"sensor","batch":"","place":{"fitted":["M-001",0]},"slots":[],"tests":[{"measured":{"stet_version":2,"readings":[[0,0.50]],"volts":300,"note":""},"stamp":{"at":"2027-01-01T09:00:00.000Z","by":""}}],"void_count":0},"A2":{"serial":"A2","kind":"sensor","batch":"","place":{"fitted":["M-001",1]},"slots":[],"tests":[{"measured":{"stet_version":2,"readings":[[0,0.50]],"volts":300,"note":""},"stamp":{"at":"2027-01-01T09:00:00.000Z","by":""}}],"void_count":0},"A3":{"serial":"A3","kind":"sensor","batch":"","place":{"fitted":["M-001",2]},"slots":[],"tests":[{"measured":{"stet_version":2,"readings":[[0,0.50]],"volts":300,"note":""},"stamp":{"at":"2027-01-01T09:00:00.000Z","by":""}}],"void_count":0},"A4":{"serial":"A4","kind":"sensor","batch":"","place":{"fitted":["M-001",3]},"slots":[],"tests":[{"measured":{"stet_version":2,"readings":[[0,0.50]],"volts":300,"note":""},"stamp":{"at":"2027-01-01T09:00:00.000Z","by":""}}],"void_count":0},"R1":{"serial":"R1","kind":"readout","batch":"","place":{"fitted":["M-001",4]},"slots":[],"tests":[{"measured":{"stet_version":2,"readings":[[0,0.05]],"note":""},"stamp":{"at":"2027-01-01T09:00:00.000Z","by":""}}],"void_count":0},"P1":{"serial":"P1","kind":"power","batch":"","place":"stock","slots":[],"tests":[{"measured":{"stet_version":2,"readings":[[0,5.00]],"note":""},"stamp":{"at":"2027-01-01T09:00:00.000Z","by":""}}],"void_count":0},"P2":{"serial":"P2","kind":"power","batch":"","place":{"fitted":["M-001",5]},"slots":[],"tests":[{"measured":{"stet_version":2,"readings":[[0,5.00]],"note":""},"stamp":{"at":"2027-01-01T09:00:00.000Z","by":""}}],"void_count":0},"M-001":{"serial":"M-001","kind":"module","batch":"","place":{"fitted":["SUP-1",0]},"slots":["A1","A2","A3","A4","R1","P2"],"tests":[{"measured":{"stet_version":2,"readings":[[0,600.00]],"note":""},"stamp":{"at":"2027-01-02T09:00:00.000Z","by":""}}],"void_count":1},"S5":{"serial":"S5","kind":"sensor","batch":"","place":"stock","slots":[],"tests":[{"measured":{"stet_version":2,"readings":[[0,0.50]],"volts":300,"note":""},"stamp":{"at":"2027-01-04T09:00:00.000Z","by":""}},{"measured":{"stet_version":2,"readings":[[0,2.00]],"volts":300,"note":""},"stamp":{"at":"2027-01-06T09:00:00.000Z","by":""}}],"void_count":0}},"criteria":{"sensor":[{"id":0,"name":"Leakage current","unit":"µA","limits":{"better":"lower","a":1.00,"b":2.50,"c":5.00},"is_required":true}],"readout":[{"id":0,"name":"Dead channels","unit":"%","limits":{"better":"lower","a":0.10,"b":0.50,"c":1.00},"is_required":true}],"power":[{"id":0,"name":"Output ripple","unit":"mV","limits":{"better":"lower","a":10.00,"b":20.00,"c":35.00},"is_required":true}],"module":[{"id":0,"name":"Noise","unit":"e⁻","limits":{"better":"lower","a":700.00,"b":850.00,"c":1000.00},"is_required":true}],"support":[{"id":0,"name":"Temperature rise","unit":"K","limits":{"better":"lower","a":5.00,"b":8.00,"c":12.00},"is_required":true}]}},"entries":[{"stamp":{"at":"2027-01-01T09:00:00.000Z","by":""},"text":"Registered support SUP-1.","serials":["SUP-1"]},{"stamp":{"at":"2027-01-01T09:00:00.000Z","by":""},"text":"Registered sensor A1.","serials":["A1"]},{"stamp":{"at":"2027-01-01T09:00:00.000Z","by":""},"text":"Tested A1: 0.50 µA at 300 V, grade A.","serials":["A1"]},{"stamp":{"at":"2027-01-01T09:00:00.000Z","by":""},"text":"Registered sensor A2.","serials":["A2"]},{"stamp":{"at":"2027-01-01T09:00:00.000Z","by":""},"text":"Tested A2: 0.50 µA at 300 V, grade A.","serials":["A2"]},{"stamp":{"at":"2027-01-01T09:00:00.000Z","by":""},"text":"Registered sensor A3.","serials":["A3"]},{"stamp":{"at":"2027-01-01T09:00:00.000Z","by":""},"text":"Tested A3: 0.50 µA at 300 V, grade A.","serials":["A3"]},{"stamp":{"at":"2027-01-01T09:00:00.000Z","by":""},"text":"Registered sensor A4.","serials":["A4"]},{"stamp":{"at":"2027-01-01T09:00:00.000Z","by":""},"text":"Tested A4: 0.50 µA at 300 V, grade A.","serials":["A4"]},{"stamp":{"at":"2027-01-01T09:00:00.000Z","by":""},"text":"Registered readout board R1.","serials":["R1"]},{"stamp":{"at":"2027-01-01T09:00:00.000Z","by":""},"text":"Tested R1: 0.05 %, grade A.","serials":["R1"]},{"stamp":{"at":"2027-01-01T09:00:00.000Z","by":""},"text":"Registered power board P1.","serials":["P1"]},{"stamp":{"at":"2027-01-01T09:00:00.000Z","by":""},"text":"Tested P1: 5 mV, grade A.","serials":["P1"]},{"stamp":{"at":"2027-01-01T09:00:00.000Z","by":""},"text":"Registered power board P2.","serials":["P2"]},{"stamp":{"at":"2027-01-01T09:00:00.000Z","by":""},"text":"Tested P2: 5 mV, grade A.","serials":["P2"]},{"stamp":{"at":"2027-01-02T09:00:00.000Z","by":""},"text":"Built M-001 from A1, A2, A3, A4, R1 and P1.","serials":["M-001","A1","A2","A3","A4","R1","P1"]},{"stamp":{"at":"2027-01-02T09:00:00.000Z","by":""},"text":"Tested M-001: 600 e⁻, grade A.","serials":["M-001"]},{"stamp":{"at":"2027-01-02T09:00:00.000Z","by":""},"text":"Fitted M-001 in SUP-1, inner position 1.","serials":["M-001","SUP-1"]},{"stamp":{"at":"2027-01-04T09:00:00.000Z","by":""},"text":"Registered sensor S5.","serials":["S5"]},{"stamp":{"at":"2027-01-04T09:00:00.000Z","by":""},"text":"Tested S5: 0.50 µA at 300 V, grade A.","serials":["S5"]},{"stamp":{"at":"2027-01-05T09:00:00.000Z","by":""},"text":"Replaced P1 with P2 in M-001. P1 went back to stock. This voided the tests of M-001.","serials":["P1","P2","M-001","SUP-1"]},{"stamp":{"at":"2027-01-06T09:00:00.000Z","by":""},"text":"Tested S5: 2 µA at 300 V, grade B.","serials":["S5"]}]},"is_example":false}
