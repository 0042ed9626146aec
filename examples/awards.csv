Faculty,Department,Award,Amount
Science,Physics,Quantum sensors,2400000
Science,Physics,Dark matter search,1350000
Science,Physics,Ultrafast lasers,610000
Science,Physics,Thin films,185000
Science,Physics,Schools outreach,24000
Science,Physics,Conference travel,310.50
Science,Physics,Poster prize,150
Science,Biology,Coral reef recovery,1720000
Science,Biology,Soil microbes,840000
Science,Biology,Urban bees,260000
Science,Biology,Herbarium scanning,95000
Science,Chemistry,Green ammonia,1100000
Science,Chemistry,Battery recycling,780000
Science,Chemistry,Mass spectrometer,420000
Science,,Dean's discovery fund,300000
Medicine,Oncology,Early detection trial,3100000
Medicine,Oncology,Tumour atlas,950000
Medicine,Oncology,Patient voices,120000
Medicine,Public Health,Malaria vaccine,1900000
Medicine,Public Health,Air quality & asthma,640000
Medicine,Public Health,Sleep in shift workers,230000
Medicine,Neuroscience,Memory and ageing,1250000
Medicine,Neuroscience,Stroke rehabilitation,540000
Engineering,Civil,Flood defences,1500000
Engineering,Civil,Low-carbon concrete,720000
Engineering,Civil,Bridge monitoring,210000
Engineering,Computing,Verified compilers,980000
Engineering,Computing,Private statistics,560000
Engineering,Computing,Robot grasping,340000
Humanities,History,Łódź textile archive,480000
Humanities,History,Oral histories of the docks,190000
Humanities,Languages,Études créoles,350000
Humanities,Languages,Gaelic dictionary,140000
Humanities,Music,Dvořák in America,160000
Humanities,Music,Organ restoration,65000
