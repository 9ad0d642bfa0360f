{"title": "State v. Hale (a made-up example)", "items": [
  {"label": "1", "description": "White powder in a knotted bag", "steps": [
    {"id": 1, "kind": "seizure", "page": "3", "when": {"date": "2026-03-02", "clock": "22:41"}, "keeper": {"name": "Ofc. Dana Reyes", "has_signed": true}, "seal_applied": "A-1041", "weighed": {"amount": "28.4", "error": "0.1"}},
    {"id": 2, "kind": "sampling", "page": "4", "when": {"date": "2026-03-02", "clock": "23:10"}, "keeper": {"name": "Ofc. Dana Reyes", "has_signed": true}, "seal_found": "A-1041", "seal_applied": "A-1042"},
    {"id": 3, "kind": "transfer", "page": "7", "when": {"date": "2026-03-02", "clock": "23:55"}, "giver": {"name": "Ofc. Dana Reyes", "has_signed": true}, "keeper": {"name": "Tom Whitlock", "has_signed": true}, "seal_found": "A-1042"},
    {"id": 4, "kind": "transfer", "page": "12", "when": {"date": "2026-03-09", "clock": "10:20"}, "giver": {"name": "Det. Luis Ortega", "has_signed": true}, "keeper": {"name": "Priya Nair", "has_signed": true}, "seal_found": "A-1042", "notes": "The property room log at p. 9 has no entry for March 9."},
    {"id": 5, "kind": "sampling", "page": "15", "when": {"date": "2026-03-11", "clock": "09:05"}, "keeper": {"name": "Priya Nair", "has_signed": true}, "seal_found": "A-1042", "seal_applied": "L-2207", "weighed": {"amount": "26.95", "error": "0.02"}, "left": {"amount": "25.95", "error": "0.02"}},
    {"id": 6, "kind": "transfer", "page": "24", "when": {"date": "2026-03-20"}, "giver": {"name": "Priya Nair", "has_signed": true}, "keeper": {"name": "Tom Whitlock", "has_signed": true}, "seal_found": "L-2207"}
  ]},
  {"label": "1-A", "description": "Sample for the field test", "taken_at": 2, "steps": [
    {"id": 7, "kind": "portion", "page": "4", "weighed": {"amount": "0.2", "error": "0.1"}},
    {"id": 8, "kind": "lab_test", "page": "5", "when": {"date": "2026-03-02", "clock": "23:15"}, "keeper": {"name": "Ofc. Dana Reyes", "has_signed": true}, "method": "Field color test", "outcome": "Inconclusive"}
  ]},
  {"label": "1-B", "description": "Sample for the lab", "taken_at": 5, "steps": [
    {"id": 9, "kind": "portion", "page": "15", "seal_applied": "L-2208", "weighed": {"amount": "1.00", "error": "0.02"}},
    {"id": 10, "kind": "transfer", "page": "17", "when": {"date": "2026-03-11", "clock": "14:30"}, "giver": {"name": "Priya Nair", "has_signed": true}, "keeper": {"name": "Dr. Sam Okafor", "has_signed": true}, "seal_found": "L-2208"},
    {"id": 11, "kind": "lab_test", "page": "19", "when": {"date": "2026-03-13", "clock": "08:45"}, "keeper": {"name": "Dr. Sam Okafor", "has_signed": true}, "seal_found": "L-2280", "weighed": {"amount": "0.99", "error": "0.02"}, "used": {"amount": "0.10", "error": "0.02"}, "method": "GC-MS", "outcome": "Cocaine"}
  ]},
  {"label": "2", "description": "Twelve blue tablets", "steps": [
    {"id": 12, "kind": "seizure", "page": "3", "when": {"date": "2026-03-02", "clock": "22:48"}, "keeper": {"name": "Ofc. Dana Reyes", "has_signed": true}, "seal_applied": "A-1050", "weighed": {"amount": "4.1", "error": "0.1"}},
    {"id": 13, "kind": "transfer", "page": "8", "when": {"date": "2026-03-03", "clock": "08:15"}, "giver": {"name": "Ofc. Dana Reyes", "has_signed": true}, "keeper": {"name": "Priya Nair", "has_signed": true}, "seal_found": "A-1050"},
    {"id": 14, "kind": "sampling", "page": "16", "when": {"date": "2026-03-11", "clock": "10:40"}, "keeper": {"name": "Priya Nair", "has_signed": true}, "seal_found": "A-1050"}
  ]},
  {"label": "2-A", "description": "Crushed tablets", "taken_at": 14, "steps": [
    {"id": 15, "kind": "portion", "page": "16", "weighed": {"amount": "2.60", "error": "0.02"}},
    {"id": 16, "kind": "lab_test", "page": "21", "when": {"date": "2026-03-11", "clock": "11:20"}, "keeper": {"name": "Priya Nair", "has_signed": true}, "method": "FTIR", "outcome": "Oxycodone"}
  ]},
  {"label": "2-B", "description": "Whole tablets", "taken_at": 14, "steps": [
    {"id": 17, "kind": "portion", "page": "16", "seal_applied": "L-2211", "weighed": {"amount": "2.15", "error": "0.02"}},
    {"id": 18, "kind": "transfer", "page": "18", "when": {"date": "2026-03-11", "clock": "14:35"}, "giver": {"name": "Priya Nair", "has_signed": true}, "keeper": {"name": "Dr. Sam Okafor", "has_signed": false}, "seal_found": "L-2211"},
    {"id": 19, "kind": "lab_test", "page": "22", "when": {"date": "2026-03-13", "clock": "13:10"}, "keeper": {"name": "Dr. Sam Okafor", "has_signed": true}, "seal_found": "L-2211", "method": "LC-MS", "outcome": "Oxycodone"}
  ]}
]}
