<!doctype html>
<html lang="en">
<head>
  <meta charset="utf-8">
  <meta name="viewport" content="width=device-width, initial-scale=1">
  <title>An Ever Grander Signature</title>
  <meta name="description" content="Write a name with a broad nib, and sign it again and again as its flourishes grow from a clerk's to an emperor's.">
  %SCRIPTS%
  %STYLES%
</head>
<body></body>
</html>
