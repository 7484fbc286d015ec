Respondent ID,Started,Your account,,Sales tools,,Finally
,,Which plan are you on?,Which teams use it?,Do you sync a CRM?,Comments,Comments
r1,2026-01-12,"Team, billed yearly","Sales, Legal, risk, and compliance, Support, mostly",Yes,,
r2,2026-01-12,Free,,,,Thanks
r3,2026-01-13,"Team, billed yearly",,,,
r4,2026-01-15,"Team, billed yearly","Sales, Marketing",,,
