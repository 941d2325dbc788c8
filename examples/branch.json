{
  "settings": {"budget": 1000, "first_month": "2027-01", "months": 24, "loan_days": 21},
  "titles": [
    {
      "name": "The Salt Road",
      "isbn": "9780000000019",
      "waiting": 84,
      "requests": {"2027-01": 14, "2027-05": 7, "2027-10": 3},
      "holdings": [{"copies": 4, "last_day": "2027-06-30"}],
      "offers": [
        {"price": 60, "terms": {"months": 24}},
        {"price": 4.5, "terms": {"checkouts": 1}}
      ]
    },
    {
      "name": "Night Ferry",
      "isbn": "9780000000026",
      "waiting": 31,
      "requests": {"2027-01": 6, "2027-07": 3},
      "holdings": [{"copies": 2, "checkouts_left": 7}],
      "offers": [
        {"price": 27.5, "terms": {"checkouts": 26}}
      ]
    },
    {
      "name": "A Year of Small Repairs",
      "isbn": "9780000000033",
      "waiting": 12,
      "requests": {"2027-01": 2},
      "holdings": [{"copies": 1, "last_day": "2027-09-30", "checkouts_left": 40}],
      "offers": [
        {"price": 55, "terms": {"months": 24, "checkouts": 52}},
        {"price": 2.99, "terms": {"checkouts": 1}}
      ]
    },
    {
      "name": "Moss (book club, April)",
      "isbn": "9780000000040",
      "waiting": 0,
      "requests": {"2027-04": 25, "2027-05": 1},
      "holdings": [{"copies": 1}],
      "offers": [
        {"price": 35, "terms": {"months": 12}},
        {"price": 1.99, "terms": {"checkouts": 1}}
      ]
    }
  ]
}
