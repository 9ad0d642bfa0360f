<!doctype html>
<html lang="en">
<head>
  <meta charset="utf-8">
  <meta name="viewport" content="width=device-width, initial-scale=1">
  <meta name="description" content="Draw where the evidence has been, and find the gaps in its paperwork.">
  <title>Evidence Custody Diagram</title>
  %SCRIPTS%
  %STYLES%
</head>
<body></body>
</html>
