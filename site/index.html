<!doctype html>
<html lang="en">
<head>
  <meta charset="utf-8">
  <meta name="viewport" content="width=device-width, initial-scale=1">
  <title>A Visitor in Slices</title>
  <meta name="description" content="Freeze a solid as it tumbles through a flat town, and leave its slice behind as something the citizens need.">
  <link rel="icon" href="/icon.svg">
  %SCRIPTS%
  %STYLES%
</head>
<body></body>
</html>
