Respondent ID,Your account,,Sales tools,,Started
,Which plan are you on?,Which teams use it?,Do you sync a CRM?,Comments,
r1,"Team, billed yearly","Marketing, Sales",No,"Soon, I hope",2026-04-13
r2,"Team, billed yearly",Marketing,,,2026-04-13
r3,Free,Sales,,,2026-04-14
