{"release":3,"mark":"0664a5994ae620c51ff197c5f77d8132","districts":[{"district":"harbor","pages":[{"from":"2027-01-09T16:31:04.468Z","until":"2040-05-01T06:00:00.000Z","card":{"name":"Harbor","is_short":false,"engines":{"need":{"required":1,"within_seconds":400,"backups":3,"backups_within_seconds":299},"short_by":0,"vehicles":[{"vehicle":"E1","station":"S1","seconds":120,"route":["mill-st","old-bridge"]}],"suspended_exceptions":[{"district":"harbor","vehicle":"E2","place":2,"reason":"Carries foam"}]},"ladders":{"need":{"required":1,"within_seconds":600,"backups":3},"short_by":0,"vehicles":[{"vehicle":"L1","station":"S1","seconds":500,"route":["ring-rd","dock-rd"]}],"suspended_exceptions":[]}}},{"from":"2040-05-01T06:00:00.000Z","until":"2040-05-08T06:00:00.000Z","card":{"name":"Harbor","is_short":true,"engines":{"need":{"required":1,"within_seconds":400,"backups":3,"backups_within_seconds":299},"short_by":1,"vehicles":[{"vehicle":"E1","station":"S1","seconds":500,"route":["ring-rd","dock-rd"]}],"suspended_exceptions":[{"district":"harbor","vehicle":"E2","place":2,"reason":"Carries foam"}]},"ladders":{"need":{"required":1,"within_seconds":600,"backups":3},"short_by":0,"vehicles":[{"vehicle":"L1","station":"S1","seconds":500,"route":["ring-rd","dock-rd"]}],"suspended_exceptions":[]}}},{"from":"2040-05-08T06:00:00.000Z","card":{"name":"Harbor","is_short":false,"engines":{"need":{"required":1,"within_seconds":400,"backups":3,"backups_within_seconds":299},"short_by":0,"vehicles":[{"vehicle":"E1","station":"S1","seconds":120,"route":["mill-st","old-bridge"]}],"suspended_exceptions":[{"district":"harbor","vehicle":"E2","place":2,"reason":"Carries foam"}]},"ladders":{"need":{"required":1,"within_seconds":600,"backups":3},"short_by":0,"vehicles":[{"vehicle":"L1","station":"S1","seconds":500,"route":["ring-rd","dock-rd"]}],"suspended_exceptions":[]}}}]},{"district":"hill","pages":[{"from":"2027-01-09T16:31:04.468Z","card":{"name":"Chapel Hill","is_short":false,"engines":{"need":{"required":1,"within_seconds":240,"backups":0},"short_by":0,"vehicles":[{"vehicle":"E2","station":"S2","seconds":90,"route":["hill-rd"]}],"suspended_exceptions":[]},"ladders":{"need":{"required":0,"within_seconds":600,"backups":0},"short_by":0,"vehicles":[],"suspended_exceptions":[]}}}]}],"clock_warning":false}
