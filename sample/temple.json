{
  "name": "Sample Agiary, Mumbai",
  "calendars": [
    {
      "name": "Shahenshahi",
      "reference": { "year": 1394, "begins": "2024-08-15" },
      "mah_names": [
        "Fravardin", "Ardibehesht", "Khordad", "Tir", "Amardad", "Shehrevar",
        "Meher", "Avan", "Adar", "Dae", "Bahman", "Aspandard"
      ],
      "roj_names": [
        "Hormazd", "Bahman", "Ardibehesht", "Shehrevar", "Aspandard", "Khordad",
        "Amardad", "Dae-pa-Adar", "Adar", "Avan", "Khorshed", "Mohor",
        "Tir", "Gosh", "Dae-pa-Meher", "Meher", "Srosh", "Rashne",
        "Fravardin", "Behram", "Ram", "Govad", "Dae-pa-Din", "Din",
        "Ashishvangh", "Ashtad", "Asman", "Zamyad", "Mareshpand", "Aneran"
      ],
      "additional_day_names": [
        "Ahunavad Gatha", "Ushtavad Gatha", "Spentomad Gatha",
        "Vohukhshathra Gatha", "Vahishtoisht Gatha"
      ]
    },
    {
      "name": "Kadmi",
      "reference": { "year": 1394, "begins": "2024-07-16" },
      "mah_names": [
        "Fravardin", "Ardibehesht", "Khordad", "Tir", "Amardad", "Shehrevar",
        "Meher", "Avan", "Adar", "Dae", "Bahman", "Aspandard"
      ],
      "roj_names": [
        "Hormazd", "Bahman", "Ardibehesht", "Shehrevar", "Aspandard", "Khordad",
        "Amardad", "Dae-pa-Adar", "Adar", "Avan", "Khorshed", "Mohor",
        "Tir", "Gosh", "Dae-pa-Meher", "Meher", "Srosh", "Rashne",
        "Fravardin", "Behram", "Ram", "Govad", "Dae-pa-Din", "Din",
        "Ashishvangh", "Ashtad", "Asman", "Zamyad", "Mareshpand", "Aneran"
      ],
      "additional_day_names": [
        "Ahunavad Gatha", "Ushtavad Gatha", "Spentomad Gatha",
        "Vohukhshathra Gatha", "Vahishtoisht Gatha"
      ]
    },
    {
      "name": "Fasli",
      "reference": { "year": 1394, "begins": "2024-03-21" },
      "leap": { "rule": "gregorian", "day_name": "Avardad-sal-Gah" },
      "mah_names": [
        "Fravardin", "Ardibehesht", "Khordad", "Tir", "Amardad", "Shehrevar",
        "Meher", "Avan", "Adar", "Dae", "Bahman", "Aspandard"
      ],
      "roj_names": [
        "Hormazd", "Bahman", "Ardibehesht", "Shehrevar", "Aspandard", "Khordad",
        "Amardad", "Dae-pa-Adar", "Adar", "Avan", "Khorshed", "Mohor",
        "Tir", "Gosh", "Dae-pa-Meher", "Meher", "Srosh", "Rashne",
        "Fravardin", "Behram", "Ram", "Govad", "Dae-pa-Din", "Din",
        "Ashishvangh", "Ashtad", "Asman", "Zamyad", "Mareshpand", "Aneran"
      ],
      "additional_day_names": [
        "Ahunavad Gatha", "Ushtavad Gatha", "Spentomad Gatha",
        "Vohukhshathra Gatha", "Vahishtoisht Gatha"
      ]
    }
  ]
}
