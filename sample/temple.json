{
  "name": "Sample Agiary, Mumbai",
  "calendars": [
    {
      "name": "Shahenshahi",
      "reference": { "year": 1394, "begins": "2024-08-15" },
      "mah_names": [
        "Fravardin", "Ardibehesht", "Khordad", "Tir", "Amardad", "Shehrevar",
        "Meher", "Avan", "Adar", "Dae", "Bahman", "Aspandard"
      ],
      "roj_names": [
        "Hormazd", "Bahman", "Ardibehesht", "Shehrevar", "Aspandard", "Khordad",
        "Amardad", "Dae-pa-Adar", "Adar", "Avan", "Khorshed", "Mohor",
        "Tir", "Gosh", "Dae-pa-Meher", "Meher", "Srosh", "Rashne",
        "Fravardin", "Behram", "Ram", "Govad", "Dae-pa-Din", "Din",
        "Ashishvangh", "Ashtad", "Asman", "Zamyad", "Mareshpand", "Aneran"
      ],
      "additional_day_names": [
        "Ahunavad Gatha", "Ushtavad Gatha", "Spentomad Gatha",
        "Vohukhshathra Gatha", "Vahishtoisht Gatha"
      ]
    },
    {
      "name": "Kadmi",
      "reference": { "year": 1394, "begins": "2024-07-16" },
      "mah_names": [
        "Fravardin", "Ardibehesht", "Khordad", "Tir", "Amardad", "Shehrevar",
        "Meher", "Avan", "Adar", "Dae", "Bahman", "Aspandard"
      ],
      "roj_names": [
        "Hormazd", "Bahman", "Ardibehesht", "Shehrevar", "Aspandard", "Khordad",
        "Amardad", "Dae-pa-Adar", "Adar", "Avan", "Khorshed", "Mohor",
        "Tir", "Gosh", "Dae-pa-Meher", "Meher", "Srosh", "Rashne",
        "Fravardin", "Behram", "Ram", "Govad", "Dae-pa-Din", "Din",
        "Ashishvangh", "Ashtad", "Asman", "Zamyad", "Mareshpand", "Aneran"
      ],
      "additional_day_names": [
        "Ahunavad Gatha", "Ushtavad Gatha", "Spentomad Gatha",
        "Vohukhshathra Gatha", "Vahishtoisht Gatha"
      ]
    },
    {
      "name": "Fasli",
      "reference": { "year": 1394, "begins": "2024-03-21" },
      "leap": { "rule": "gregorian", "day_name": "Avardad-sal-Gah" },
      "mah_names": [
        "Fravardin", "Ardibehesht", "Khordad", "Tir", "Amardad", "Shehrevar",
        "Meher", "Avan", "Adar", "Dae", "Bahman", "Aspandard"
      ],
      "roj_names": [
        "Hormazd", "Bahman", "Ardibehesht", "Shehrevar", "Aspandard", "Khordad",
        "Amardad", "Dae-pa-Adar", "Adar", "Avan", "Khorshed", "Mohor",
        "Tir", "Gosh", "Dae-pa-Meher", "Meher", "Srosh", "Rashne",
        "Fravardin", "Behram", "Ram", "Govad", "Dae-pa-Din", "Din",
        "Ashishvangh", "Ashtad", "Asman", "Zamyad", "Mareshpand", "Aneran"
      ],
      "additional_day_names": [
        "Ahunavad Gatha", "Ushtavad Gatha", "Spentomad Gatha",
        "Vohukhshathra Gatha", "Vahishtoisht Gatha"
      ]
    }
  ],
  "day_boundaries": [
    {
      "name": "sunrise",
      "day_begins": {
        "01-01": "07:11", "01-11": "07:14", "01-21": "07:14",
        "02-01": "07:13", "02-11": "07:10", "02-21": "07:04",
        "03-01": "06:59", "03-11": "06:52", "03-21": "06:43",
        "04-01": "06:34", "04-11": "06:26", "04-21": "06:18",
        "05-01": "06:11", "05-11": "06:06", "05-21": "06:03",
        "06-01": "06:00", "06-11": "06:00", "06-21": "06:02",
        "07-01": "06:04", "07-11": "06:08", "07-21": "06:11",
        "08-01": "06:15", "08-11": "06:19", "08-21": "06:21",
        "09-01": "06:24", "09-11": "06:25", "09-21": "06:27",
        "10-01": "06:29", "10-11": "06:31", "10-21": "06:34",
        "11-01": "06:38", "11-11": "06:43", "11-21": "06:49",
        "12-01": "06:55", "12-11": "07:01", "12-21": "07:07"
      }
    },
    { "name": "midnight", "day_begins": { "01-01": "00:00" } }
  ],
  "observances": [
    { "name": "Sarosh", "when": "days 1-3", "minutes": 45 },
    { "name": "Uthamna", "when": "day 3", "minutes": 90 },
    { "name": "Chaharum", "when": "day 4", "minutes": 90 },
    { "name": "Dahum", "when": "day 10", "minutes": 60 },
    { "name": "Siroza", "when": "day 30", "minutes": 75 },
    { "name": "Masiso", "when": "month 1", "minutes": 90 },
    { "name": "Rojgar", "when": "months 2-5, 7-11", "minutes": 45 },
    { "name": "Chhamsi Siroza", "when": "eve of month 6", "minutes": 75 },
    { "name": "Chhamsi", "when": "month 6", "minutes": 90 },
    { "name": "Varsi Siroza", "when": "eve of year 1", "minutes": 75 },
    { "name": "Varsi", "when": "year 1", "minutes": 120 },
    { "name": "Baj", "when": "years 2-", "minutes": 60 },
    { "name": "Monthly Farokhshi", "when": "months 13-", "minutes": 30 },
    {
      "name": "Muktad", "when": "years 1-", "minutes": 20, "per": "family",
      "fixed": { "from": { "mah": 12, "roj": 26 }, "to": { "additional": 6 }, "after_day": 4 }
    },
    {
      "name": "Farvardegan", "when": "years 1-", "minutes": 20,
      "fixed": { "from": { "mah": 1, "roj": 19 }, "to": { "mah": 1, "roj": 19 }, "after_day": 4 }
    }
  ],
  "customs": [
    {
      "name": "Full",
      "day_boundary": "sunrise",
      "monthly_roj_for_additional_days": 19,
      "missing_leap_day": "day_before",
      "observances": [
        "Sarosh", "Uthamna", "Chaharum", "Dahum", "Siroza", "Masiso", "Rojgar",
        "Chhamsi Siroza", "Chhamsi", "Varsi Siroza", "Varsi", "Baj"
      ]
    },
    {
      "name": "Short",
      "day_boundary": "midnight",
      "monthly_roj_for_additional_days": 1,
      "missing_leap_day": "day_after",
      "observances": ["Chaharum", "Masiso", "Chhamsi", "Varsi", "Baj"]
    }
  ]
}
