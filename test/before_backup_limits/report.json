{"lost_coverage":[{"district":"harbor","kind":"engine","from":"2040-05-01T06:00:00.000Z","until":"2040-05-08T06:00:00.000Z","short_by":1}],"shortages":[{"district":"harbor","kind":"engine","from":"2040-05-01T06:00:00.000Z","until":"2040-05-08T06:00:00.000Z","short_by":1}],"removed_districts":[],"editions":[{"from":"2027-01-09T14:26:23.896226Z","districts":["harbor","hill"]},{"from":"2040-05-01T06:00:00.000Z","districts":["harbor"]},{"from":"2040-05-08T06:00:00.000Z","districts":["harbor"]}]}
