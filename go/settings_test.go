package firmsim

import (
	"math"
	"reflect"
	"runtime"
	"testing"
)

func TestEveryBitOfTheSeedCounts(t *testing.T) {
	// A shift by 64 gives the seed 0.
	var starts []Report
	for bit := range 65 {
		settings := busy()
		settings.Seed = uint64(1) << bit
		_, reports := run(t, settings, 0)
		for other, start := range starts {
			if reflect.DeepEqual(start, reports[0]) {
				t.Fatalf("the seeds 1<<%d and 1<<%d start the same economy", other, bit)
			}
		}
		starts = append(starts, reports[0])
	}
}

// From month 1, some sole traders open a larger factory, which then leads for good.
func TestTheFirstReclassificationComesAfterThePeriod(t *testing.T) {
	traders, factories := soleTraders(200), soleTraders(200)
	traders.BranchOpening, traders.Diversification = 0.1, 1
	factories.MeanNewEmployees, factories.MaxEmployees = 500, 9999
	for _, period := range []int64{1, 2, 3, 12, 24} {
		settings := Settings{Industries: []Industry{traders, factories}, MainIndustryMonths: period}
		_, reports := run(t, settings, Month(period))
		for _, report := range reports {
			if converts := report.Truth.Counts[1].Firms - factories.Firms; (converts > 0) != (report.Month == Month(period)) {
				t.Errorf("with a period of %d, month %d has %d new manufacturers", period, report.Month, converts)
			}
		}
	}
}

// fill gives each number within a value a different one, which needs all 64 of its bits.
func fill(value reflect.Value, count *int64) {
	*count++
	switch value.Kind() {
	case reflect.Struct:
		for i := range value.NumField() {
			fill(value.Field(i), count)
		}
	case reflect.Slice:
		value.Set(reflect.MakeSlice(value.Type(), 3, 3))
		for i := range value.Len() {
			fill(value.Index(i), count)
		}
	case reflect.Uint64:
		value.SetUint(math.MaxUint64 - uint64(*count))
	case reflect.Int64:
		value.SetInt(math.MaxInt64 - *count)
	case reflect.String:
		value.Set(reflect.ValueOf(GrowthRate))
	case reflect.Bool:
		value.SetBool(true)
	default:
		value.SetFloat(math.Pi / float64(1000+*count))
	}
}

// expectCopied compares each number within a Go value with the library's field of the same name.
func expectCopied(t *testing.T, path string, own, lent reflect.Value) {
	switch own.Kind() {
	case reflect.Struct:
		for i := range own.NumField() {
			// The memory limit is set on the heap, and isn't one of the library's settings.
			if name := snakeCase(own.Type().Field(i).Name); name != "memory_limit" {
				expectCopied(t, path+"."+name, own.Field(i), lent.FieldByName(name))
			}
		}
	case reflect.Slice:
		data := lent.FieldByName("data")
		expectEqual(t, int(lent.FieldByName("size").Uint()), own.Len())
		items := reflect.SliceAt(data.Type().Elem(), data.UnsafePointer(), own.Len())
		for i := range own.Len() {
			expectCopied(t, path+"[]", own.Index(i), items.Index(i))
		}
	case reflect.String:
		expectEqual(t, lent.Uint(), uint64(rateCodes[own.Interface().(Rate)]))
	default:
		if got := lent.Convert(own.Type()); !got.Equal(own) {
			t.Errorf("%s is %v, and the library gets %v", path, own, got)
		}
	}
}

func TestEverySettingReachesTheLibraryUnchanged(t *testing.T) {
	var settings Settings
	fill(reflect.ValueOf(&settings).Elem(), new(int64))
	var pinner runtime.Pinner
	defer pinner.Unpin()
	expectCopied(t, "settings", reflect.ValueOf(settings), reflect.ValueOf(toSettings(settings, &pinner)))
}
