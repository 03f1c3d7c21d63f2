{"units":"metric","thresholds":{"own":[]},"windrows":[{"id":1,"name":"Unread","contents":"","row":{"stretches":[{"span":{"from":0,"to":500000},"notes":{"answers":[],"skipped":[],"jars":[]}}],"turns":[{"at":"2027-02-28T10:00:07.000Z","thresholds":{"own":[]},"stretches":[{"span":{"from":0,"to":500000},"notes":{"answers":[["squeeze",{"reading":{"seen":"streams"},"at":"2027-02-28T09:00:07.000Z"}],["vapor",{"reading":{"seen":"vent_steam"},"at":"2027-02-28T09:00:07.000Z"}],["core",{"reading":{"measured":["core",7110]},"at":"2027-02-28T09:00:07.000Z"}],["edge",{"reading":{"measured":["edge",7110]},"at":"2027-02-28T09:00:07.000Z"}]],"skipped":[],"jars":[["jar_smell","2027-02-28T09:00:07.000Z"]]}}]}]}},{"id":2,"name":"Lifted","contents":"","row":{"stretches":[{"span":{"from":0,"to":500000},"notes":{"answers":[],"skipped":[],"jars":[]}}],"turns":[{"at":"2027-02-28T10:00:07.000Z","thresholds":{"own":[]},"stretches":[{"span":{"from":0,"to":500000},"notes":{"answers":[["squeeze",{"reading":{"seen":"streams"},"at":"2027-02-28T09:00:07.000Z"}],["vapor",{"reading":{"seen":"vent_steam"},"at":"2027-02-28T09:00:07.000Z"}],["core",{"reading":{"measured":["core",7110]},"at":"2027-02-28T09:00:07.000Z"}],["edge",{"reading":{"measured":["edge",7110]},"at":"2027-02-28T09:00:07.000Z"}],["jar_smell",{"reading":{"seen":"jar_ammonia"},"at":"2027-03-01T05:00:07.000Z"}]],"skipped":[],"jars":[["jar_smell","2027-02-28T09:00:07.000Z"]]}}]}]}},{"id":3,"name":"Read first","contents":"","row":{"stretches":[{"span":{"from":0,"to":500000},"notes":{"answers":[],"skipped":[],"jars":[]}}],"turns":[{"at":"2027-03-01T06:00:07.000Z","thresholds":{"own":[]},"stretches":[{"span":{"from":0,"to":500000},"notes":{"answers":[["core",{"reading":{"measured":["core",6480]},"at":"2027-02-28T09:00:07.000Z"}],["height",{"reading":{"measured":["height",22500]},"at":"2027-02-28T09:00:07.000Z"}],["jar_heat",{"reading":{"seen":"none_warm"},"at":"2027-03-01T05:00:07.000Z"}]],"skipped":[],"jars":[["jar_heat","2027-02-28T09:00:07.000Z"]]}}]}]}},{"id":4,"name":"Backdated","contents":"","row":{"stretches":[{"span":{"from":0,"to":500000},"notes":{"answers":[],"skipped":[],"jars":[]}}],"turns":[{"at":"2027-02-28T10:00:00.000Z","thresholds":{"own":[]},"stretches":[{"span":{"from":0,"to":500000},"notes":{"answers":[["core",{"reading":{"measured":["core",6480]},"at":"2027-02-28T09:00:07.000Z"}],["height",{"reading":{"measured":["height",22500]},"at":"2027-02-28T09:00:07.000Z"}],["jar_heat",{"reading":{"seen":"none_warm"},"at":"2027-03-01T05:00:07.000Z"}]],"skipped":[],"jars":[["jar_heat","2027-02-28T09:00:07.000Z"]]}}]}]}},{"id":5,"name":"Read late","contents":"","row":{"stretches":[{"span":{"from":0,"to":500000},"notes":{"answers":[],"skipped":[],"jars":[]}}],"turns":[{"at":"2027-02-28T10:00:07.000Z","thresholds":{"own":[]},"stretches":[{"span":{"from":0,"to":500000},"notes":{"answers":[["core",{"reading":{"measured":["core",6480]},"at":"2027-02-28T09:00:07.000Z"}],["height",{"reading":{"measured":["height",22500]},"at":"2027-02-28T09:00:07.000Z"}],["jar_heat",{"reading":{"seen":"none_warm"},"at":"2027-03-01T05:00:07.000Z"}]],"skipped":[],"jars":[["jar_heat","2027-02-28T09:00:07.000Z"]]}}]}]}},{"id":6,"name":"Turned twice","contents":"","row":{"stretches":[{"span":{"from":0,"to":500000},"notes":{"answers":[],"skipped":[],"jars":[]}}],"turns":[{"at":"2027-02-28T10:00:07.000Z","thresholds":{"own":[]},"stretches":[{"span":{"from":0,"to":500000},"notes":{"answers":[["core",{"reading":{"measured":["core",6480]},"at":"2027-02-28T09:00:07.000Z"}],["height",{"reading":{"measured":["height",22500]},"at":"2027-02-28T09:00:07.000Z"}],["jar_heat",{"reading":{"seen":"none_warm"},"at":"2027-03-01T05:00:07.000Z"}]],"skipped":[],"jars":[["jar_heat","2027-02-28T09:00:07.000Z"]]}}]},{"at":"2027-03-01T06:00:07.000Z","thresholds":{"own":[]},"stretches":[{"span":{"from":0,"to":500000},"notes":{"answers":[],"skipped":[],"jars":[]}}]}]}}],"next_id":7}