<p>We open in {{city}} soon, with {{dish}}.</p>
{{>fee.html}}
