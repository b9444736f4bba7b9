type,alias,street,town,region
region,Illinois,,,IL
region,Herts,,St Albans,
town,Lincoln Park,,Springfield,IL
street,Market Street,High Street,Springfield,
street,Grand Avenue,Maple Avenue,,
country,USA,,,
country,United States,,,
country,UK,,,
