[
["markers/list", {}, [{"id": "06649ef8a4c8187d279c229441e0e93a", "details": {"name": "Top", "volcano": "", "notes": ""}, "dating": {"age": 1000, "uncertainty": 10, "source": "A paper"}, "core_count": 2}, {"id": "06649ef8a4cfe87175cfe340b111cf1a", "details": {"name": "Middle", "volcano": "", "notes": ""}, "dating": {"age": 3200, "uncertainty": 10, "source": "A paper"}, "core_count": 2}, {"id": "06649ef8a4d3d024128f722d0f1bdbec", "details": {"name": "Lower", "volcano": "", "notes": ""}, "dating": {"age": 5000, "uncertainty": 10, "source": "A paper"}, "core_count": 1}, {"id": "06649ef8a4d7b8bf92ffeead0bc8f455", "details": {"name": "Base", "volcano": "", "notes": ""}, "dating": {"age": 9000, "uncertainty": 10, "source": "A paper"}, "core_count": 2}]],
["cores/one", {"id": "06649ef8a4dba0716aaa5df411a61d58"}, {"core": {"id": "06649ef8a4dba0716aaa5df411a61d58", "details": {"name": "Lake", "lake": "", "notes": ""}, "owner": "Ann", "is_mine": false, "ties": [{"marker_id": "06649ef8a4c8187d279c229441e0e93a", "name": "Top", "depth": 10.0, "age": 1000, "uncertainty": 10}, {"marker_id": "06649ef8a4cfe87175cfe340b111cf1a", "name": "Middle", "depth": 110.0, "age": 3200, "uncertainty": 10}, {"marker_id": "06649ef8a4d7b8bf92ffeead0bc8f455", "name": "Base", "depth": 310.0, "age": 9000, "uncertainty": 10}]}, "contents": {"id": "06649ef8a4dba0716aaa5df411a61d58", "details": {"name": "Lake", "lake": "", "notes": ""}, "picks": [{"marker_id": "06649ef8a4c8187d279c229441e0e93a", "depth": 10.0}, {"marker_id": "06649ef8a4cfe87175cfe340b111cf1a", "depth": 110.0}, {"marker_id": "06649ef8a4d7b8bf92ffeead0bc8f455", "depth": 310.0}], "samples": [{"label": "Z", "span": {"top": 0.0, "bottom": 0.0}}, {"label": "S", "span": {"top": 0.0, "bottom": 1.0}}, {"label": "A", "span": {"top": 5.0, "bottom": 5.0}}, {"label": "C", "span": {"top": 20.25, "bottom": 20.25}}]}, "sources": ["A paper", "A paper", "A paper"], "was_taken": false}],
["history/of_core", {"core_id": "06649ef8a4dba0716aaa5df411a61d58"}, [{"id": "06649f8eee3750a800c00cfd1508ac4e", "event": {"shifted": {"revision_id": "06649ef8a4fae0c536cdd4d82dacfa02", "marker_name": "Middle", "years": 200}}, "person": "Cy", "at": "2027-01-09T09:18:40.818Z"}, {"id": "06649f8eee2f80c123fffb2327debb1d", "event": {"samples_changed": {"added": 4, "removed": 0, "moved": 0}}, "person": "Ann", "at": "2027-01-09T09:18:40.816Z"}, {"id": "06649ef8a4f3102ef83b675f21a97925", "event": {"shifted": {"revision_id": "06649ef8a4ef286adff79ff3a0aaf6b1", "marker_name": "Base", "years": 100}}, "person": "Cy", "at": "2027-01-09T08:36:39.434Z"}, {"id": "06649ef8a4df88416b88463b5b7cdce4", "event": {"depths_changed": [{"marker_name": "Top", "now": 10.0}, {"marker_name": "Middle", "now": 110.0}, {"marker_name": "Base", "now": 310.0}]}, "person": "Ann", "at": "2027-01-09T08:36:39.429Z"}, {"id": "06649ef8a4dba17334c2768bf54cb382", "event": "added", "person": "Ann", "at": "2027-01-09T08:36:39.428Z"}]],
["cores/one", {"id": "06649ef8a4e370a9e7e7797bf8924b47"}, {"core": {"id": "06649ef8a4e370a9e7e7797bf8924b47", "details": {"name": "Pond", "lake": "", "notes": ""}, "owner": "Bo", "is_mine": false, "ties": [{"marker_id": "06649ef8a4cfe87175cfe340b111cf1a", "name": "Middle", "depth": 40.0, "age": 3200, "uncertainty": 10}, {"marker_id": "06649ef8a4d3d024128f722d0f1bdbec", "name": "Lower", "depth": 90.0, "age": 5000, "uncertainty": 10}]}, "contents": {"id": "06649ef8a4e370a9e7e7797bf8924b47", "details": {"name": "Pond", "lake": "", "notes": ""}, "picks": [{"marker_id": "06649ef8a4cfe87175cfe340b111cf1a", "depth": 40.0}, {"marker_id": "06649ef8a4d3d024128f722d0f1bdbec", "depth": 90.0}], "samples": []}, "sources": ["A paper", "A paper"], "was_taken": false}],
["history/of_core", {"core_id": "06649ef8a4e370a9e7e7797bf8924b47"}, [{"id": "06649f8eee37519406d7376b709b5def", "event": {"shifted": {"revision_id": "06649ef8a4fae0c536cdd4d82dacfa02", "marker_name": "Middle", "years": 200}}, "person": "Cy", "at": "2027-01-09T09:18:40.818Z"}, {"id": "06649ef8a4e7587c2021577ccf9a8cea", "event": {"depths_changed": [{"marker_name": "Middle", "now": 40.0}, {"marker_name": "Lower", "now": 90.0}]}, "person": "Bo", "at": "2027-01-09T08:36:39.431Z"}, {"id": "06649ef8a4e37105ccdbbf599830482c", "event": "added", "person": "Bo", "at": "2027-01-09T08:36:39.430Z"}]],
["cores/one", {"id": "06649f8eee27b0901471661631b2f2c4"}, {"core": {"id": "06649f8eee27b0901471661631b2f2c4", "details": {"name": "Tarn", "lake": "", "notes": ""}, "owner": "Bo", "is_mine": false, "ties": [{"marker_id": "06649ef8a4c8187d279c229441e0e93a", "name": "Top", "depth": 5.0, "age": 1000, "uncertainty": 10}, {"marker_id": "06649ef8a4d7b8bf92ffeead0bc8f455", "name": "Base", "depth": 85.0, "age": 9000, "uncertainty": 10}]}, "contents": {"id": "06649f8eee27b0901471661631b2f2c4", "details": {"name": "Tarn", "lake": "", "notes": ""}, "picks": [{"marker_id": "06649ef8a4c8187d279c229441e0e93a", "depth": 5.0}, {"marker_id": "06649ef8a4d7b8bf92ffeead0bc8f455", "depth": 85.0}], "samples": []}, "sources": ["A paper", "A paper"], "was_taken": false}],
["history/of_core", {"core_id": "06649f8eee27b0901471661631b2f2c4"}, [{"id": "06649f8eee2b9873fcd5fe6fb3a1bf94", "event": {"depths_changed": [{"marker_name": "Top", "now": 5.0}, {"marker_name": "Base", "now": 85.0}]}, "person": "Bo", "at": "2027-01-09T09:18:40.815Z"}, {"id": "06649f8eee27b1f452b08a225ee78c86", "event": "added", "person": "Bo", "at": "2027-01-09T09:18:40.814Z"}]],
["revisions/one", {"id": "06649ef8a4fae0c536cdd4d82dacfa02"}, {"marker_id": "06649ef8a4cfe87175cfe340b111cf1a", "marker_name": "Middle", "dating": {"age": 3200, "uncertainty": 10, "source": "A paper"}, "reason": "", "made_against": {"age": 3000, "uncertainty": 10, "source": "A paper"}, "proposer": "Bo", "proposed_at": "2027-01-09T08:36:39.436Z", "review": {"id": "06649ef8a4fae0c536cdd4d82dacfa02", "standing": {"dating": {"age": 3000, "uncertainty": 10, "source": "A paper"}, "citations": [{"core_id": "06649ef8a4dba0716aaa5df411a61d58", "core_name": "Lake", "owner": "Ann", "bracket": {"above": {"marker_id": "06649ef8a4c8187d279c229441e0e93a", "name": "Top", "depth": 10.0, "age": 1000, "uncertainty": 10}, "tie": {"marker_id": "06649ef8a4cfe87175cfe340b111cf1a", "name": "Middle", "depth": 110.0, "age": 3000, "uncertainty": 10}, "below": {"marker_id": "06649ef8a4d7b8bf92ffeead0bc8f455", "name": "Base", "depth": 310.0, "age": 9000, "uncertainty": 10}}}, {"core_id": "06649ef8a4e370a9e7e7797bf8924b47", "core_name": "Pond", "owner": "Bo", "bracket": {"tie": {"marker_id": "06649ef8a4cfe87175cfe340b111cf1a", "name": "Middle", "depth": 40.0, "age": 3000, "uncertainty": 10}, "below": {"marker_id": "06649ef8a4d3d024128f722d0f1bdbec", "name": "Lower", "depth": 90.0, "age": 5000, "uncertainty": 10}}}]}, "samples": {"tallies": [{"core_id": "06649ef8a4dba0716aaa5df411a61d58", "count": 1, "largest": 21}], "fingerprint": "9a3fd5de07f9a3b5145539ae3b402f8a376542fd3577600e22b3aaec0bbe4d7e"}}, "outcome": {"verdict": "accepted", "note": "", "person": "Cy", "at": "2027-01-09T09:18:40.818Z"}, "may_decide": false, "may_withdraw": false}],
["shifting/samples", {"revision_id": "06649ef8a4fae0c536cdd4d82dacfa02"}, [{"core_id": "06649ef8a4dba0716aaa5df411a61d58", "core_name": "Lake", "samples": [{"sample": {"label": "C", "span": {"top": 20.25, "bottom": 20.25}}, "before": 1205, "after": 1226}]}]],
["revisions/one", {"id": "06649ef8a4ef286adff79ff3a0aaf6b1"}, {"marker_id": "06649ef8a4d7b8bf92ffeead0bc8f455", "marker_name": "Base", "dating": {"age": 9000, "uncertainty": 10, "source": "A paper"}, "reason": "", "made_against": {"age": 8900, "uncertainty": 10, "source": "A paper"}, "proposer": "Bo", "proposed_at": "2027-01-09T08:36:39.433Z", "review": {"id": "06649ef8a4ef286adff79ff3a0aaf6b1", "standing": {"dating": {"age": 8900, "uncertainty": 10, "source": "A paper"}, "citations": [{"core_id": "06649ef8a4dba0716aaa5df411a61d58", "core_name": "Lake", "owner": "Ann", "bracket": {"above": {"marker_id": "06649ef8a4cfe87175cfe340b111cf1a", "name": "Middle", "depth": 110.0, "age": 3000, "uncertainty": 10}, "tie": {"marker_id": "06649ef8a4d7b8bf92ffeead0bc8f455", "name": "Base", "depth": 310.0, "age": 8900, "uncertainty": 10}}}]}}, "outcome": {"verdict": "accepted", "note": "", "person": "Cy", "at": "2027-01-09T08:36:39.434Z"}, "may_decide": false, "may_withdraw": false}],
["shifting/samples", {"revision_id": "06649ef8a4ef286adff79ff3a0aaf6b1"}, []],
["revisions/one", {"id": "06649f8eee3752cbc92f7a02b3d60047"}, {"marker_id": "06649ef8a4c8187d279c229441e0e93a", "marker_name": "Top", "dating": {"age": 1100, "uncertainty": 10, "source": "A paper"}, "reason": "", "made_against": {"age": 1000, "uncertainty": 10, "source": "A paper"}, "proposer": "Bo", "proposed_at": "2027-01-09T09:18:40.818Z", "review": {"id": "06649f8eee3752cbc92f7a02b3d60047", "standing": {"dating": {"age": 1000, "uncertainty": 10, "source": "A paper"}, "citations": [{"core_id": "06649ef8a4dba0716aaa5df411a61d58", "core_name": "Lake", "owner": "Ann", "bracket": {"tie": {"marker_id": "06649ef8a4c8187d279c229441e0e93a", "name": "Top", "depth": 10.0, "age": 1000, "uncertainty": 10}, "below": {"marker_id": "06649ef8a4cfe87175cfe340b111cf1a", "name": "Middle", "depth": 110.0, "age": 3200, "uncertainty": 10}}}, {"core_id": "06649f8eee27b0901471661631b2f2c4", "core_name": "Tarn", "owner": "Bo", "bracket": {"tie": {"marker_id": "06649ef8a4c8187d279c229441e0e93a", "name": "Top", "depth": 5.0, "age": 1000, "uncertainty": 10}, "below": {"marker_id": "06649ef8a4d7b8bf92ffeead0bc8f455", "name": "Base", "depth": 85.0, "age": 9000, "uncertainty": 10}}}]}, "samples": {"tallies": [{"core_id": "06649ef8a4dba0716aaa5df411a61d58", "count": 1, "largest": 89}], "fingerprint": "4e6ec7318bd5b347da6d846c9d2c173df027bb8bbdbfdef98d8a253dcc178122"}}, "may_decide": true, "may_withdraw": false}],
["shifting/samples", {"revision_id": "06649f8eee3752cbc92f7a02b3d60047"}, [{"core_id": "06649ef8a4dba0716aaa5df411a61d58", "core_name": "Lake", "samples": [{"sample": {"label": "C", "span": {"top": 20.25, "bottom": 20.25}}, "before": 1226, "after": 1315}]}]]
]
