{"release":2,"mark":"0664a3db6a6dc0667a777c21e8a64766","districts":[{"district":"harbor","pages":[{"from":"2027-01-09T14:26:23.896226Z","until":"2040-05-01T06:00:00.000Z","card":{"name":"Harbor","is_short":false,"engines":{"need":{"required":1,"within_seconds":240,"backups":3},"short_by":0,"vehicles":[{"vehicle":"E1","station":"S1","seconds":120,"route":["mill-st","old-bridge"]},{"vehicle":"E2","station":"S2","seconds":300,"route":["dock-rd"]}],"suspended_exceptions":[]},"ladders":{"need":{"required":1,"within_seconds":600,"backups":3},"short_by":0,"vehicles":[{"vehicle":"L1","station":"S1","seconds":500,"route":["ring-rd","dock-rd"]}],"suspended_exceptions":[]}}},{"from":"2040-05-01T06:00:00.000Z","until":"2040-05-08T06:00:00.000Z","card":{"name":"Harbor","is_short":true,"engines":{"need":{"required":1,"within_seconds":240,"backups":3},"short_by":1,"vehicles":[{"vehicle":"E2","station":"S2","seconds":300,"route":["dock-rd"]},{"vehicle":"E1","station":"S1","seconds":500,"route":["ring-rd","dock-rd"]}],"suspended_exceptions":[]},"ladders":{"need":{"required":1,"within_seconds":600,"backups":3},"short_by":0,"vehicles":[{"vehicle":"L1","station":"S1","seconds":500,"route":["ring-rd","dock-rd"]}],"suspended_exceptions":[]}}},{"from":"2040-05-08T06:00:00.000Z","card":{"name":"Harbor","is_short":false,"engines":{"need":{"required":1,"within_seconds":240,"backups":3},"short_by":0,"vehicles":[{"vehicle":"E1","station":"S1","seconds":120,"route":["mill-st","old-bridge"]},{"vehicle":"E2","station":"S2","seconds":300,"route":["dock-rd"]}],"suspended_exceptions":[]},"ladders":{"need":{"required":1,"within_seconds":600,"backups":3},"short_by":0,"vehicles":[{"vehicle":"L1","station":"S1","seconds":500,"route":["ring-rd","dock-rd"]}],"suspended_exceptions":[]}}}]},{"district":"hill","pages":[{"from":"2027-01-09T14:26:23.896226Z","card":{"name":"Chapel Hill","is_short":false,"engines":{"need":{"required":1,"within_seconds":240,"backups":0},"short_by":0,"vehicles":[{"vehicle":"E2","station":"S2","seconds":90,"route":["hill-rd"]}],"suspended_exceptions":[]},"ladders":{"need":{"required":0,"within_seconds":600,"backups":0},"short_by":0,"vehicles":[],"suspended_exceptions":[]}}}]}],"clock_warning":false}
