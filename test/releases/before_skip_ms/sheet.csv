class,name,tuning,uploaded_at,status,note,target_hz,estimate_hz,cents,reason,a4_hz
,a.raw,bass,2027-01-07T16:57:18.766Z,measured,E1,41.2034,41.2105,0.3,,440.0
"","a.raw","skip_ms","2027-01-07T16:57:18.766Z","measured","E1","41.2034","41.1981","-0.2","","440.0"
,a.raw,guitar,2027-01-07T16:57:18.766Z,rejected,,,,,no_pitch,440.0
"","a.raw","violin","2027-01-07T16:57:18.766Z","measured","A4","440.0000","435.0599","-19.5","","440.0"
,a.raw,violin,2027-01-07T16:57:18.766Z,measured,A4,440.0000,439.9999,0.0,,440.0
,a.raw,bass,2027-01-07T16:57:18.766Z,rejected,,,,,too_short,440.0
,a.raw,bass,2027-01-07T16:57:18.766Z,rejected,,,,,bad_header,440.0
Year5,a.raw,violin,2027-01-07T16:57:18.796Z,measured,A4,442.0000,442.0001,0.0,,442.0
