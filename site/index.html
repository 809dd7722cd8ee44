<!doctype html>
<html lang="en">
<head>
  <meta charset="utf-8">
  <meta name="viewport" content="width=device-width, initial-scale=1">
  <meta name="description" content="A seating planner that keeps couples together and feuds apart, and copes with late replies.">
  <link rel="icon" href="/icon.svg">
  <title>Wedding Table Planner</title>
  %SCRIPTS%
  %STYLES%
</head>
<body></body>
</html>
