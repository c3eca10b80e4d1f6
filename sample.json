{
  "services": [
    {
      "name": "Payroll",
      "cost": 48000.00,
      "measure": "staff",
      "users": { "Legal": 1, "Bookkeeping": 2, "StarFit": 6, "GeneGraph": 4.5, "TideModel": 2, "PlotKit": 1.5 }
    },
    {
      "name": "Legal",
      "cost": 36500.00,
      "measure": "hours",
      "users": { "Payroll": 45, "Bookkeeping": 15, "StarFit": 20, "GeneGraph": 110, "PlotKit": 35 }
    },
    {
      "name": "Bookkeeping",
      "cost": 29750.00,
      "measure": "entries",
      "users": { "Payroll": 520, "Legal": 60, "StarFit": 410, "GeneGraph": 380, "TideModel": 640, "PlotKit": 150 }
    }
  ],
  "projects": [
    { "name": "StarFit", "cap": { "rate": { "percent": 10, "base": 420000.00 } } },
    { "name": "GeneGraph", "cap": { "amount": 35000.00 } },
    { "name": "TideModel", "cap": { "rate": { "percent": 15, "base": 120000.00 } } },
    { "name": "PlotKit" }
  ]
}
