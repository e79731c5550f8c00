<!doctype html>
<html lang="en">
<head>
  <meta charset="utf-8">
  <meta name="viewport" content="width=device-width, initial-scale=1">
  <title>Elevator Ride Shaper</title>
  <meta name="description" content="Drag an elevator's acceleration ramps, and see the trip between every pair of floors.">
  <link rel="icon" href="data:image/svg+xml,%3Csvg xmlns='http://www.w3.org/2000/svg' viewBox='0 0 32 32'%3E%3Crect width='32' height='32' rx='7' fill='%230b7f8c'/%3E%3Cpath d='M3 16l4-8h5l8 16h5l4-8' fill='none' stroke='white' stroke-width='3' stroke-linejoin='round'/%3E%3C/svg%3E">
  %SCRIPTS%
  %STYLES%
</head>
<body></body>
</html>
