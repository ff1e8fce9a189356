id,subject,text,people_affected,manual_priority
S1,Server down,Please see to it.,1,
S2,Re: Server down,"Thanks, all fixed.",1,
S3,,The printer is not working.,1,
