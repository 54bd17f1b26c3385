package main

import (
	"testing"

	"firmsim"
)

// linkedCount returns the linked method's count for some months.
func linkedCount(notices []firmsim.Notice, first, last firmsim.Month) int64 {
	office := newOffice()
	office.receive(notices)
	_, linked := office.countOpenings(first, last)
	return linked
}

func TestARepeatDatedInTheNextYearIsNotCountedAgain(t *testing.T) {
	notices := []firmsim.Notice{
		{Kind: firmsim.WorkplaceRegistered, Registration: 5, Dated: 12},
		{Kind: firmsim.WorkplaceRegistered, Registration: 5, Dated: 13},
	}
	if first, second := linkedCount(notices, 1, 12), linkedCount(notices, 13, 24); first != 1 || second != 0 {
		t.Errorf("the two years have %d and %d openings", first, second)
	}
}
