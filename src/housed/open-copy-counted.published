{"years":[{"year":"2024/25","as_of":"2026-04-01","rules":{"milestone_months":[6,12],"gaps":{"max_nights":7,"by_reason":{"eviction":0,"hospital":60,"moved":7}},"lost_after_days":90},"figures":{"period":{"year":"2024/25","first":19814,"last":20178},"people_housed":1,"nights_housed":200,"nights_bridged":14,"nights_unconfirmed":128,"milestones":[{"months":6,"reached":1,"fell_short":0,"lost_contact":0,"too_recent":0},{"months":12,"reached":0,"fell_short":0,"lost_contact":1,"too_recent":0}]},"people":{"a":{"nights_housed":200,"nights_bridged":14,"nights_unconfirmed":128,"spells":[["2024-05-01","2024-05-01","2024-12-01",200,14]],"outcomes":[[6,"reached","2024-05-01","2024-11-01","2024-12-01"],[12,"lost_contact","2024-05-01","2025-05-01","2024-12-01"]]}},"corrections":[]}]}
crc64 d1451d6d87793908
