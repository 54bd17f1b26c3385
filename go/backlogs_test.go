package firmsim

import "testing"

func waiting(r Report) int64 { return r.Truth.Waiting }

func TestNoticesThatDoNotFitWait(t *testing.T) {
	settings := economyOf(soleTraders(100))
	settings.Reporting = Reporting{ReturnMonths: 3, Capacity: 40}
	_, reports := run(t, settings, 7)
	expectEqual(t, monthly(reports, noticeCount), []int{200, 0, 0, 40, 40, 20, 40, 40})
	expectEqual(t, monthly(reports, waiting), []int64{0, 0, 0, 60, 20, 0, 60, 20})
}

func TestTheEarliestDueGoFirstAndAreMisdatedByTheirArrival(t *testing.T) {
	settings := economyOf(soleTraders(100))
	settings.Reporting = Reporting{ReturnMonths: 3, Capacity: 30, Misdating: 1}
	_, reports := run(t, settings, 7)
	expectEqual(t, monthly(reports[1:], waiting), []int64{0, 0, 70, 40, 10, 80, 50})
	due := map[Month]int{}
	for i, notice := range reports[6].Notices {
		expectEqual(t, notice.Dated, Month(6))
		due[reports[6].Truth.Sources[i].Due]++
	}
	expectEqual(t, due, map[Month]int{3: 10, 6: 20})
}

func TestAStoppageHoldsUpNoticesThatWereAlreadyOnTheirWay(t *testing.T) {
	settings := economyOf(soleTraders(100))
	settings.Reporting = Reporting{ReturnMonths: 1, Changes: Channel{Delays: []float64{0, 0, 1}}}
	settings.Reforms = []Reform{
		{3, Reporting{ReturnMonths: 1, Stopped: true}},
		{5, Reporting{ReturnMonths: 1, Changes: Channel{Loss: 1}}},
	}
	_, reports := run(t, settings, 5)
	inPost := func(r Report) int64 { return r.Truth.InPost }
	lost := func(r Report) int { return len(r.Truth.Lost) }
	expectEqual(t, monthly(reports[1:], noticeCount), []int{0, 0, 0, 0, 400})
	expectEqual(t, monthly(reports[1:], inPost), []int64{100, 200, 100, 0, 0})
	expectEqual(t, monthly(reports[1:], waiting), []int64{0, 0, 200, 400, 0})
	expectEqual(t, monthly(reports[1:], lost), []int{0, 0, 0, 0, 100})
}

func TestMonthZeroIsWholeInAStoppedOffice(t *testing.T) {
	settings := economyOf(soleTraders(100))
	settings.Reporting = Reporting{ReturnMonths: 1, Capacity: 40, Stopped: true}
	_, reports := run(t, settings, 2)
	expectEqual(t, monthly(reports, noticeCount), []int{200, 0, 0})
}

func TestTheChoiceAmongNoticesDueTogetherIsRandom(t *testing.T) {
	settings := economyOf(soleTraders(5000), soleTraders(5000))
	settings.Reporting = Reporting{ReturnMonths: 12, Capacity: 1000}
	_, reports := run(t, settings, 12)
	var byIndustry [2]int64
	for _, notice := range reports[12].Notices {
		byIndustry[notice.Industry]++
	}
	for _, count := range byIndustry {
		expectBetween(t, "an industry's number of notices", count, 430, 570)
	}
}

func TestDuplicatesTakeRoomAndDoNotOvertakeTheirOriginals(t *testing.T) {
	settings := economyOf(soleTraders(5000), soleTraders(5000))
	settings.Reporting = Reporting{ReturnMonths: 12, Capacity: 1000, Changes: Channel{Duplication: 1}}
	_, reports := run(t, settings, 12)
	expectEqual(t, len(reports[12].Notices), 1000)
	expectEqual(t, reports[12].Truth.Waiting, int64(19_000))
	arrived := map[Source]bool{}
	for _, source := range reports[12].Truth.Sources {
		arrived[source] = true
	}
	for source := range arrived {
		source.IsDuplicate = false
		expectEqual(t, arrived[source], true)
	}
}

func TestANegativeCapacityIsRefused(t *testing.T) {
	settings := economyOf(soleTraders(100))
	settings.Reporting.Capacity = -1
	expectRefused(t, settings, "reporting.capacity")
}

func TestANegativeCapacityIsRefusedEvenInAStoppedOffice(t *testing.T) {
	bad := Reporting{Capacity: -1, Stopped: true}
	settings := economyOf(soleTraders(1))
	settings.Reporting = bad
	expectRefused(t, settings, "reporting.capacity")
	settings.Reporting, settings.Reforms = Reporting{}, []Reform{{1, bad}}
	expectRefused(t, settings, "reforms[0].reporting.capacity")
}
