class,name,tuning,uploaded_at,status,note,target_hz,estimate_hz,cents,reason
,a.raw,violin,2027-01-07T15:56:24.353Z,measured,A4,440.0000,441.9998,7.9,
"","a.raw","viola","2027-01-07T15:56:24.378Z","measured","C3","130.8128","130.0000","-10.8",""
,a.raw,cello,2027-01-07T15:56:24.403Z,measured,C2,65.4064,66.0000,15.6,
"","a.raw","bass","2027-01-07T15:56:24.429Z","measured","E1","41.2034","41.0000","-8.6",""
,a.raw,guitar,2027-01-07T15:56:24.456Z,measured,B3,246.9417,247.0000,0.4,
"","a.raw","guitar_drop_d","2027-01-07T15:56:24.482Z","measured","D2","73.4162","73.0000","-9.8",""
,a.raw,violin,2027-01-07T15:56:24.509Z,rejected,,,,,out_of_range
,a.raw,bass,2027-01-07T15:56:24.533Z,rejected,,,,,too_short
,a.raw,bass,2027-01-07T15:56:24.533Z,rejected,,,,,bad_header
