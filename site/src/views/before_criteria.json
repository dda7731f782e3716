{"book":{"register":{"parts":{"A1":{"serial":"A1","kind":"sensor","batch":"","place":{"fitted":["M-001",0]},"slots":[],"tests":[{"measured":{"reading":0.50,"volts":300,"note":""},"stamp":{"at":"1970-01-01T00:00:00.000Z","by":"Ada"}}],"void_count":0},"A2":{"serial":"A2","kind":"sensor","batch":"","place":{"fitted":["M-001",1]},"slots":[],"tests":[{"measured":{"reading":0.50,"volts":300,"note":""},"stamp":{"at":"1970-01-01T00:00:00.000Z","by":"Ada"}}],"void_count":0},"A3":{"serial":"A3","kind":"sensor","batch":"","place":{"fitted":["M-001",2]},"slots":[],"tests":[{"measured":{"reading":0.50,"volts":300,"note":""},"stamp":{"at":"1970-01-01T00:00:00.000Z","by":"Ada"}}],"void_count":0},"A4":{"serial":"A4","kind":"sensor","batch":"","place":{"fitted":["M-001",3]},"slots":[],"tests":[{"measured":{"reading":0.50,"volts":300,"note":"Edge chip"},"stamp":{"at":"1970-01-01T00:00:00.000Z","by":"Ada"}}],"void_count":0},"R1":{"serial":"R1","kind":"readout","batch":"","place":{"fitted":["M-001",4]},"slots":[],"tests":[{"measured":{"reading":0.05,"note":""},"stamp":{"at":"1970-01-01T00:00:00.000Z","by":"Ada"}}],"void_count":0},"P1":{"serial":"P1","kind":"power","batch":"","place":{"fitted":["M-001",5]},"slots":[],"tests":[{"measured":{"reading":5.00,"note":""},"stamp":{"at":"1970-01-01T00:00:00.000Z","by":"Ada"}}],"void_count":0},"M-001":{"serial":"M-001","kind":"module","batch":"","place":"stock","slots":["A1","A2","A3","A4","R1","P1"],"tests":[{"measured":{"reading":600.00,"note":""},"stamp":{"at":"1970-01-01T00:00:00.000Z","by":"Ada"}}],"void_count":0}}},"entries":[{"stamp":{"at":"1970-01-01T00:00:00.000Z","by":"Ada"},"text":"Registered sensor A1.","serials":["A1"]},{"stamp":{"at":"1970-01-01T00:00:00.000Z","by":"Ada"},"text":"Registered sensor A2.","serials":["A2"]},{"stamp":{"at":"1970-01-01T00:00:00.000Z","by":"Ada"},"text":"Registered sensor A3.","serials":["A3"]},{"stamp":{"at":"1970-01-01T00:00:00.000Z","by":"Ada"},"text":"Registered sensor A4.","serials":["A4"]},{"stamp":{"at":"1970-01-01T00:00:00.000Z","by":"Ada"},"text":"Registered readout board R1.","serials":["R1"]},{"stamp":{"at":"1970-01-01T00:00:00.000Z","by":"Ada"},"text":"Registered power board P1.","serials":["P1"]},{"stamp":{"at":"1970-01-01T00:00:00.000Z","by":"Ada"},"text":"Tested A1: 0.50 µA at 300 V, grade A.","serials":["A1"]},{"stamp":{"at":"1970-01-01T00:00:00.000Z","by":"Ada"},"text":"Tested A2: 0.50 µA at 300 V, grade A.","serials":["A2"]},{"stamp":{"at":"1970-01-01T00:00:00.000Z","by":"Ada"},"text":"Tested A3: 0.50 µA at 300 V, grade A.","serials":["A3"]},{"stamp":{"at":"1970-01-01T00:00:00.000Z","by":"Ada"},"text":"Tested A4: 0.50 µA at 300 V, grade A.","serials":["A4"]},{"stamp":{"at":"1970-01-01T00:00:00.000Z","by":"Ada"},"text":"Tested R1: 0.05 %, grade A.","serials":["R1"]},{"stamp":{"at":"1970-01-01T00:00:00.000Z","by":"Ada"},"text":"Tested P1: 5 mV, grade A.","serials":["P1"]},{"stamp":{"at":"1970-01-01T00:00:00.000Z","by":"Ada"},"text":"Built M-001 from A1, A2, A3, A4, R1 and P1.","serials":["M-001","A1","A2","A3","A4","R1","P1"]},{"stamp":{"at":"1970-01-01T00:00:00.000Z","by":"Ada"},"text":"Tested M-001: 600 e⁻, grade A.","serials":["M-001"]}]},"is_example":false}
